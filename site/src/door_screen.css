.door {
  --headline-size: clamp(2.25rem, min(10vw, 17vh), 12rem);
  display: grid;
  grid-template-rows: 1fr 1fr auto;
  gap: 3vh;
  place-items: center;
  min-height: 100dvh;
  padding: 4vmin;
  font-size: clamp(1rem, 2.2vw, 2.5rem);
  text-align: center;
}

/* From across a room, the whole screen is the lamp. */
.door[data-verdict=unbalanced] { --panel: #7f1515; --lamp: #fff }
.door[data-verdict=unsigned] { --panel: #713f0b }
.door :global(h1) { justify-content: center }
.drawing { width: min(100%, 130vh) }
footer { display: flex; flex-wrap: wrap; gap: 0.5rem 2rem; justify-content: center; font-size: 1rem }
a { color: inherit }
