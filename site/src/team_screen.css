.status { white-space: normal }

/* On a small laptop, the headings of the three figures take two lines, to leave the chains room.
   In a narrower window the table scrolls, until its rows become cards. */
@media (48rem < width <= 70rem) {
  main :global(table) { min-width: 928px !important }
  main :global(th:nth-child(n + 4)) { width: 88px !important }
  main :global(th:nth-child(5)) { width: 116px !important }
  main :global(th:nth-child(n + 4) *) { white-space: normal; text-align: end; line-height: 1.15 }
}
