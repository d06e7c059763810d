.picks { max-height: max(10rem, 100dvh - 21rem) }
.picks :global(td) { height: auto; padding-block: 0.3rem }
