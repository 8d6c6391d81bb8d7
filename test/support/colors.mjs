// Colors as a person would name them, so that a new shade doesn't fail a test.
export const isRed = ([red, green, blue]) => red > green + 60 && red > blue + 60;
export const isGreen = ([red, green]) => green > red + 60;
export const isYellow = ([red, green, blue]) => Math.min(red, green) > blue + 100;
export const isWhite = (color) => Math.min(...color) > 245;

// This takes in the answer sheet's paler walls, but not the ground or a bridge's shadow on a floor.
export const isInk = (color) => color[0] < 190 && !isGreen(color);
