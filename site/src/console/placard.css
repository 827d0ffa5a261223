.placard {
  display: grid;
  flex: none;
  padding: 14px 16px;
  border-radius: 2px;
  outline: 1px solid #a98d55;
  outline-offset: -5px;
  background: linear-gradient(#f4e9cd, #e4d3ab);
  color: #2a2012;
}

.placard > div { grid-area: 1 / 1; display: flex; flex-direction: column; gap: 6px; }
.unseen { visibility: hidden; }

h2 { color: inherit; font: 600 20px / 1.2 var(--font-heading); letter-spacing: 0; text-transform: none; }
p { margin: 0; font: 15px / 1.3 var(--font-heading); }
.suggestion { margin-top: auto; color: #8c2413; font-style: italic; }
