// Draws numbers from a fixed seed, so that a script tries the same cases in every run.
let seed = 1;

// Returns a whole number from 0 to n - 1.
export const below = (n) => (seed = (seed * 48271) % 2147483647) % n;
