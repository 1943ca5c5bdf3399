/* Unlike `nowrap`, this still breaks if it's wider than a whole line, as a pitch's name may be. */
.phrase { display: inline-block; }
