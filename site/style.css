@import "stet/look";

@palette { color: #f2b447; gray: cool }

:root {
  --font-size: 14px;
  --spacing: 3.5px;
  --radius: 8px;

  /* The colors of the tracks, and of the three verdicts. */
  --line: #8fb4e8;
  --choice: #c4a3ff;
  --lasting: #ffd479;
  --temporary: #8f9bb3;
  --same: #4cc38a;
  --asks: #f5a524;
  --differs: #f4695f;
}

.portrait { flex: none; width: 1.5em; height: 1.5em }

.theater { display: grid; gap: 8px; max-width: 800px }
