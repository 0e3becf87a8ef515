/* Every rule that depends on the size of the window. The other sheets give the Wide layout, which
   has the panels on both sides of the picture and the controls below it.

   CSS can't give a query a name, so each layout is one block here, and is defined nowhere else.
   Each selector starts with #game, so that it outranks the panels' own sheets, which load later.
   A rem is 16 pixels. If you move an edge, move it in the sizes that src/layouts.tests tries too. */

/* Tight convoy: a convoy's buttons and its larger hold leave no room for the steps for newcomers. */
@media (max-height: 48rem), (max-width: 60rem) and (max-height: 52rem) {
  #game.convoy .primer { display: none }
}

/* Low: the window has no height to spare, so the brief is as small as it is in Stacked. */
@media (max-height: 32rem) {
  #game .brief { max-width: none; margin: 0.5rem 0 0 0.5rem; padding: 0.5rem 0.7rem; font-size: 0.82rem }
  #game .brief h1 { margin: 0; padding: 0; border: 0; font-size: 0.8rem }
  #game .brief h2 { margin: 0; font-size: 1.1rem }
  #game .ballast { margin: 0 }
  #game .primer { display: none }

  /* Sideways: a Low window that is too wide to be Stacked, such as a phone on its side. The panels
     stay beside the picture, and they and the controls shrink. */
  @media (min-width: 38.01rem) {
    #game { --tile-size: 1.9rem; grid-template-columns: 12.5rem minmax(0, 1fr) 12.5rem }
    #game:not(.convoy) { grid-template-rows: auto minmax(13rem, 1fr) auto }

    #game .switcher { gap: 0.2rem; margin: 0.5rem 0 0 0.5rem }
    #game .switcher button { min-height: 1.9rem; padding: 0 0.5rem; font-size: 0.82rem }

    #game .menu { margin: 0.5rem 0.5rem 0 0 }

    #game .ledger { width: 12rem; margin: 0.4rem 0.5rem 0 0; padding: 0.4rem 0.6rem }
    #game .side + .side { margin-top: 0.2rem }
    #game .ledger h3 { margin: 0; font-size: 0.75rem }
    #game .leg { min-height: 0; padding: 0 0.3rem }
    #game .reading { font-size: 0.85rem }

    #game .console { gap: 0.2rem 0.5rem; padding: 0 0.5rem 0.4rem }
    #game .control, #game .gold { min-width: 2.2rem; height: 2.2rem }
  }
}

/* Stacked: the window is too narrow for panels beside the picture, so they go above and below it.
   The three clauses are an upright tablet, a narrow window that has the height for this, and a
   window that is as narrow as a phone, whatever its height. */
@media (max-width: 60rem) and (orientation: portrait), (max-width: 56rem) and (min-height: 38rem), (max-width: 38rem) {
  #game {
    --tile-size: clamp(2.1rem, 9.6vw, 2.7rem);
    grid-template:
      "brief   menu" auto
      "stage   stage" minmax(17rem, 1fr)
      "ledger  ledger" auto
      "console console" auto
      / minmax(0, 1fr) auto;
  }

  #game.convoy {
    grid-template-areas: "switcher menu" "brief menu" "stage stage" "ledger ledger" "console console";
    grid-template-rows: auto auto minmax(17rem, 1fr) auto auto;
  }

  #game .switcher { grid-auto-flow: column; grid-auto-columns: 1fr; gap: 0.25rem }
  #game .switcher { max-width: none; margin: 0.5rem 0 0 0.5rem }
  #game .switcher button { flex-direction: column; justify-content: center; gap: 0; padding: 0; line-height: 1.1 }
  #game .switcher strong { font-size: 0.8rem }
  #game .switcher small { font-size: 0.72rem }

  /* Low has the same rules for the brief. */
  #game .brief { max-width: none; margin: 0.5rem 0 0 0.5rem; padding: 0.5rem 0.7rem; font-size: 0.82rem }
  #game .brief h1 { margin: 0; padding: 0; border: 0; font-size: 0.8rem }
  #game .brief h2 { margin: 0; font-size: 1.1rem }
  #game .ballast { margin: 0 }
  #game .primer { display: none }

  #game .menu { flex-direction: column; justify-content: start; gap: 0.3rem; margin: 0.5rem 0.5rem 0 }
  #game .menu button { height: 2.1rem; padding: 0 }
  #game .menu span { display: none }

  /* The sides sit next to each other here, as they do under the kingdom. */
  #game .ledger {
    display: flex;
    justify-self: stretch;
    gap: 0.5rem;
    width: auto;
    max-width: none;
    margin: 0 0.5rem;
    padding: 0.35rem 0.45rem 0.45rem;
  }

  #game .side { flex: 1; min-width: 0 }
  #game .side + .side { margin: 0 }
  #game .ledger h3 { margin: 0; font-size: 0.75rem }
  #game .ledger h3 small { font-size: 0.66rem; white-space: nowrap }
  #game .leg { min-height: 0; padding: 0.1rem 0.3rem }
  #game .reading { font-size: 0.85rem; letter-spacing: 0.12em }

  #game .console {
    grid-template: "advice advice" "hold hold" "helm actions" / minmax(0, 4fr) minmax(0, 5fr);
    gap: 0.45rem 0.6rem;
    padding: 0.4rem 0.5rem 0.6rem;
  }

  /* Room for two lines keeps the picture still when the advice changes. */
  #game .advice { display: grid; align-content: center; min-height: 2.6em; line-height: 1.3 }
  #game .hold { justify-self: center; gap: 0.25rem; padding: 0.35rem }
  #game .helm, #game .actions { gap: 0.25rem }
  #game .console .control { flex: 0 1 2.75rem; min-width: 0 }
  #game .land { padding: 0 0.7rem }

  /* Upright: a Stacked window that is taller than it's wide, or as narrow as a phone. The verdict
     becomes a column. In the other Stacked windows it stays a row, since they have more width than
     height to give it. */
  @media (orientation: portrait), (max-width: 38rem) {
    #game .verdict { flex-flow: column nowrap; text-align: center; gap: 0.5rem }
    #game .verdict h2 { font-size: 1.3rem }
    #game .verdict:not(.of-convoy) .score { font-size: 1.7rem }
  }

  /* Short: a Stacked window that is short too, such as a small phone. The panels give up the room
     that the picture needs, and a wider window doesn't get larger tiles unless it's also taller. */
  @media (max-height: 52rem) {
    #game { --tile-size: clamp(2.1rem, min(9.6vw, 5.65dvh), 2.7rem) }

    #game .switcher { margin-top: 0.35rem }
    #game .switcher button { min-height: 2.1rem }

    #game .brief { margin-top: 0.35rem; padding-block: 0.3rem; line-height: 1.25 }
    #game .clue, #game .ballast { display: inline }
    #game .clue::after { content: " " }

    /* The largest landscapes need this line too, so it's left to screen readers. */
    #game .brief:has(.ballast) h1, #game.convoy .brief h1 { position: absolute; clip-path: inset(50%) }

    /* A convoy's buttons need another, so its clue runs on from the title. */
    #game.convoy .brief { margin-top: 0.2rem }
    #game.convoy .brief h2 { display: inline; margin-right: 0.4em; font-size: 0.95rem; line-height: 1 }

    /* The last button hangs down into the sky, so that the picture can start higher. */
    #game .menu { grid-row-end: stage; align-self: start; margin-top: 0.35rem }

    #game .ledger { padding-block: 0.2rem 0.3rem }
    #game .leg { margin-top: 0.15rem; padding-block: 0.05rem }

    #game .console { gap: 0.3rem 0.6rem; padding-block: 0.25rem 0.4rem }
    #game .advice { font-size: 0.82rem; min-height: 2.5em; line-height: 1.25 }

    /* From this width, any advice fits on one line. */
    @media (min-width: 40rem) { #game .advice { min-height: 0 } }

    /* With ten to a row, or eleven in a convoy, the fullest hold takes two. */
    #game:not(.convoy) .hold:has(> :nth-child(9)) { --tile-size: clamp(1.8rem, min(8.2vw, 4.82dvh), 2.7rem) }
    #game.convoy .hold { --tile-size: clamp(1.6rem, min(7.5vw, 4.41dvh), 2.7rem) }

    #game .verdict.of-convoy { gap: 0.3rem; padding: 0.2rem 0.5rem 0.4rem }
    #game .verdict.of-convoy h2 { font-size: 1.1rem }
    #game .words { font-size: 0.78rem; line-height: 1.3 }
  }
}

/* Narrow dialogs: the atlas and How to play have no room for all of their columns. */
@media (max-width: 44rem) {
  #game .cards { grid-template-columns: 1fr 1fr }
  #game .beyond { grid-template-columns: 1fr; gap: 1.1rem }
  #game .beyond > :last-child { grid-column: auto }

  #game .pages { grid-template-columns: 1fr }
  #game .pages > svg { order: 1; height: 12rem; justify-self: center }
  #game .pages > .shortcuts { order: 2 }
}
