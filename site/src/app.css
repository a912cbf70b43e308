.page { display: flex; flex-direction: column; min-height: 100dvh }
main { flex: 1; min-height: 0 }
.screen { height: 100%; margin: 0; padding: 0; overflow: auto }

/* On a wide screen the page fills the window, and the board and the plan scroll separately. */
@media screen and (min-width: 900px) {
  .page { height: 100dvh }
}
