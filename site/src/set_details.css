.picks { max-height: max(10rem, 100dvh - 21rem) }
.picks :global(td) { height: auto; padding-block: 0.3rem }

/* A real serial or shelf can be long enough to push the readings out of sight. */
.picks :global(td:nth-child(-n + 2)) { white-space: normal; overflow-wrap: anywhere }

@media (max-width: 32rem) {
  .picks :global(:is(th, td):nth-child(5)) { display: none }
}
