.belongings, .gamepad, .subtitles, .question {
  position: absolute;
  z-index: 2;
  color: white;
  font-size: max(11px, 2.2cqw);
}

.belongings, .gamepad, .subtitles { pointer-events: none }

.belongings {
  inset: 1.4cqw 1.4cqw auto;
  display: flex;
  flex-wrap: wrap;
  gap: 0.4em;
  margin: 0;
  padding: 0;
  font-size: max(10px, 1.8cqw);
}

.belongings li {
  display: flex;
  align-items: center;
  gap: 0.4em;
  margin: 0;
  padding: 0.2em 0.7em;
  border: 1px solid rgb(255 255 255 / 0.18);
  border-radius: 1em;
  background: rgb(12 12 22 / 0.75);
  transition: background 0.3s, color 0.3s;
}

.belongings .flag { border-style: dashed }
.belongings .changed { background: #ffd479; color: #241a05 }

.gamepad { inset: auto 2.5cqw 2.5cqw; display: flex; align-items: end; gap: 0.5em }

.gamepad span {
  display: grid;
  place-items: center;
  width: 2.3em;
  aspect-ratio: 1;
  border: 2px solid rgb(255 255 255 / 0.4);
  border-radius: 50%;
  background: rgb(0 0 0 / 0.3);
  font-weight: 700;
}

.gamepad .stick { margin-right: auto; font-size: 1.6em }
.gamepad .a { margin-bottom: 1.4em }

.subtitles { inset: auto 10cqw 1.6cqw; display: grid; justify-items: center; gap: 0.3em }

.subtitles p {
  margin: 0;
  padding: 0.35em 0.9em;
  border-radius: 0.5em;
  background: rgb(8 8 16 / 0.82);
  text-align: center;
  overflow-wrap: anywhere;
}

.subtitles .skipped { outline: 1px solid var(--same) }
.hint { color: #cfd3e6; font-size: 0.85em }
.narration { font-style: italic }

/* It grows up from the foot of the stage, and scrolls once it has filled it. */
.question {
  inset: auto 0 0;
  display: grid;
  grid-template-columns: minmax(0, 1fr);
  justify-items: center;
  gap: 0.6em;
  max-height: 100%;
  padding: 2.4em 1em 1em;
  overflow-y: auto;
  background: linear-gradient(transparent, rgb(8 8 16 / 0.92) 2.6em);
  text-align: center;
  overflow-wrap: anywhere;
}

.question small { color: var(--asks); font-size: 0.85em }
.question p { margin: 0; font-weight: 600 }
.question div { display: flex; flex-wrap: wrap; justify-content: center; gap: 0.6em }

.question button {
  flex-wrap: wrap;
  max-width: 100%;
  height: auto;
  padding-block: 2px;
  box-shadow: 0 0 0 1px var(--choice);
  background: rgb(40 28 70 / 0.9);
  font-size: inherit;
  white-space: normal;
}

.question button:enabled:hover { background: var(--choice); color: #1a1030 }
.question button:disabled { box-shadow: 0 0 0 1px var(--temporary); background: rgb(20 20 32 / 0.9); color: var(--temporary); opacity: 1 }
.need { display: inline-flex; align-items: center; gap: 0.3em; color: var(--lasting); font-size: 0.85em }
