.adding { display: flex; flex-wrap: wrap; align-items: center; gap: 0.4rem; padding: 0.75rem 0.75rem 0.25rem }
.adding small { margin-left: 0.4rem }
.empty { margin: 0.75rem }

/* On a narrow screen the selected row's panel rises over the tree, so both stay in view. */
@media screen and (width < 60rem) {
  .selected {
    position: fixed;
    inset: auto 0 0;
    z-index: 5;
    max-height: 52dvh;
    border-radius: 0.75rem 0.75rem 0 0;
    box-shadow: 0 -0.5rem 1.5rem #0003;
  }

  .with-panel:has(.selected) { padding-bottom: 52dvh }
}
