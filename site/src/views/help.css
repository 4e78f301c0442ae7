.help { width: 760px; max-width: calc(100vw - 24px) }
h2 { margin-bottom: 16px; font-size: 1.3rem }
.parts { display: grid; grid-template-columns: repeat(auto-fit, minmax(260px, 1fr)); gap: 12px 32px; align-items: start }
ol { display: grid; gap: 10px; margin: 0; padding-left: 20px }
