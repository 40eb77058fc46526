/* A short row is easier to copy from. */
.entries { max-width: 34rem; }
