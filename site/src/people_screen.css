/* A name's stacked accents mustn't cover the address, and none of an address may be cut off. */
.name { overflow: clip }
.address { white-space: normal; overflow-wrap: anywhere }

/* The buttons go below, so that an ordinary address fits on one line. */
@media (max-width: 40rem) { li > div { flex-basis: 100% } }
