.lost-record, .broken-setup { flex: none; margin: 0; padding: 0.4em 0.7em; line-height: 1.25 }

/* On the shortest phones, there are only two lines between the panel and the button. */
@media (orientation: portrait) and (height < 32rem) {
  .lost-record, .broken-setup { padding-block: 1px; font-size: 12px; line-height: 1.15 }
}
