.brand { white-space: nowrap }
.name { max-width: 10rem; overflow: hidden; text-overflow: ellipsis }

/* On a tablet, the links need all of the bar. */
@media (max-width: 68rem) {
  .name, .role { display: none }
}
