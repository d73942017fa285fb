/* A name reads as a heading until it's pointed at. */
.name-field { flex: 1; width: 100%; min-width: 0; padding-inline: 0.4rem; background: none; box-shadow: none; font-size: 1.05rem; font-weight: 600 }
.name-field:not(:hover, :focus) { border-color: transparent }
