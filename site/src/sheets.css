/* Sizes are shares of the printed width, so that the preview is a true miniature. */
.sheet {
  container-type: inline-size;
  --paper: white;
  --ground: #eef1f4;
  background: white;
  color: var(--ink);
  text-align: center;
  overflow-wrap: anywhere;
  break-inside: avoid;
}

.cutout { display: grid; gap: 1.2em; margin-inline: auto; font-size: 2.3cqw }
h2 { margin: 0; color: inherit; font: bold 2.8em / 1.1 var(--font-heading) }
.message { font: italic 1.45em / 1.3 var(--font-heading) }
.how { font-size: 1em; line-height: 1.45; text-wrap: balance }
svg { display: block; width: 100% }

/* Paler walls let the picture stand out. */
.answer svg { --ink: #8d96ab; --line: #e5243b }

.size-card .cutout {
  --unit: 1cqw;
  width: calc(68 * var(--unit));
  padding: calc(2.5 * var(--unit));
  border: 1px dashed #8d96ab;
  font-size: calc(1.7 * var(--unit));
}

@media screen {
  .sheet { aspect-ratio: 210 / 297; padding: 3.5%; border-radius: 3px; box-shadow: var(--lift) }
  .cutout { margin-top: 6cqw }
}

@media print {
  .sheet { width: 18cm; max-width: 100%; margin-inline: auto; padding-top: 1cm }
  .puzzle + .answer { break-before: page }

  /* An insert keeps the size that it has on a full sheet, unless the paper is narrower than it.
     Two pixels are spared, or the margins could clip the line to cut along. */
  .size-card .cutout { --unit: min(18cm / 100, (100cqw - 2px) / 68) }
}

/* On small paper, an insert needs all of the height too. */
@media print and (max-width: 17cm) {
  .size-card { padding-top: 0 }
}
