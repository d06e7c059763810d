.picks { max-height: max(10rem, 100dvh - 21rem) }
.picks :global(td) { height: auto; padding-block: 0.3rem }

@media (max-width: 32rem) {
  .picks :global(:is(th, td):nth-child(5)) { display: none }
}
