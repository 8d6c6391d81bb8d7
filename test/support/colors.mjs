// Colors as a person would name them, so that a new shade doesn't fail a test.
export const isRed = ([red, green, blue]) => red > green + 60 && red > blue + 60;
export const isGreen = ([red, green]) => green > red + 60;
export const isYellow = ([red, green, blue]) => Math.min(red, green) > blue + 100;
