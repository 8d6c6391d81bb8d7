// Strokes for the scripts to share. A place is an [x, y] in the sheet's units.

export const times = (count, placeAt) => Array.from({ length: count }, (_, i) => placeAt(i));
