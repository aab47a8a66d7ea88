.ended { visibility: hidden; }

/* If this grew as a trip was saved, it could wrap the tabs and move the grid. */
.trip-count { justify-content: center; width: 2.2em; padding-inline: 0; }
