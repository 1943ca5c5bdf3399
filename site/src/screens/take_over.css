/* A handover is far too long for the box to grow to fit it. */
textarea { height: 5.5rem; field-sizing: fixed; resize: none; word-break: break-all; }
.lost { overflow-wrap: anywhere; }
