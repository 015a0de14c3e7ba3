.own-name { max-width: 10rem; overflow: hidden; text-overflow: ellipsis; white-space: nowrap }

/* On a tablet the links are still in the top bar, and need the room that these names and icons take. */
@media (width < 76rem) { .own-name { display: none } }
@media (40rem <= width < 66rem) { .brand-name { display: none } }
@media (48rem <= width < 56rem) { nav :global(svg) { display: none } }
