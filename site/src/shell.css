.own-name { max-width: 10rem; overflow: hidden; text-overflow: ellipsis; white-space: nowrap }

/* On a tablet the links are still in the top bar, and need the room that these names take. */
@media (width < 68rem) { .own-name { display: none } }
@media (40rem <= width < 58rem) { .brand-name { display: none } }
