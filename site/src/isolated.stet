import /share/bidi

// A name or a title, which keeps its own place in a line whichever way it's written.
pub view Isolated(text: Str) { <bdi>{bidi.sealed(text)}</bdi> }
