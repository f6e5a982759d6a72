/* The scenery spills past the map, to fill its frame. */
.map { margin-inline: auto; overflow: visible }
