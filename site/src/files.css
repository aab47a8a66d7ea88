/* A file's name may be one long word. */
h2 { overflow-wrap: anywhere; }
