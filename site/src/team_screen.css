.status { white-space: normal }

/* The columns' widths, until the rows become cards. The chains get what's left, and in a window
   that's narrower than the table, it scrolls. */
@media (width > 48rem) {
  main :global(table) { min-width: 930px }
  main :global(th[aria-label="Name"]) { width: 270px }
  main :global(th[aria-label="Status"]) { width: 160px }
  main :global(th.numeric) { width: 120px }
  main :global(th.numeric[aria-label="Responsible for"]) { width: 140px }
}

/* On a small laptop, the headings of the three figures take two lines, to leave the chains room. */
@media (48rem < width <= 70rem) {
  main :global(table) { min-width: 928px }
  main :global(th.numeric) { width: 88px }
  main :global(th.numeric[aria-label="Responsible for"]) { width: 116px }
  main :global(th.numeric *) { white-space: normal; text-align: end; line-height: 1.15 }
}
