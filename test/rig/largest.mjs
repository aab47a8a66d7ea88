// The score with the most clips and the most sound: every note of the costliest voice, an exit after
// every beat, and 18 links that are all chosen.
const pitches = ["b5", "a5", "g5", "f5", "e5", "d5", "c5", "b4", "a4", "g4", "f4", "e4"];
const sounds = [
  ...pitches.map((melody) => ({ melody })),
  ...["octave", "fifth", "root"].map((bass) => ({ bass })),
  ...["hat", "snare", "kick"].map((drum) => ({ drum })),
];
const upTo = (count) => [...Array(count).keys()];
const notes = upTo(32).flatMap((step) => sounds.map((sound) => ({ step, sound })));
const phrase = { beats: 16, voice: "bell", chords: Array(4).fill("c_major"), notes };
const loop = { phrase, exits: upTo(16) };
const bands = ["ground", "storm", "orbit"];
const links = upTo(18).map((i) => ({
  id: i + 1,
  name: "The long way up",
  from: bands[i % 3],
  to: bands[(i + 1) % 3],
  only_exit: Math.floor(i / 3),
  phrase,
}));

export const largestScore = { tempo: 60, ground: loop, storm: loop, orbit: loop, links };
