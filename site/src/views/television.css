.television {
  --hue: #c2306f;
  position: relative;
  padding: 10px 10px 20px;
  border-radius: 20px;
  background: linear-gradient(160deg, #93603a, #55301b);
  box-shadow: inset 0 1px 0 #fff5, 0 6px 18px #0008;
}

/* These are the speaker and the two knobs. */
.television::before, .television::after { content: ""; position: absolute; bottom: 5px; height: 10px; }
.television::before { left: 22px; width: 45%; background: repeating-linear-gradient(90deg, #0007 0 2px, #0000 0 5px); }
.television::after { right: 22px; width: 10px; border-radius: 50%; background: var(--gold); box-shadow: -18px 0 var(--gold); }

.screen {
  --portrait: 36%;
  --portrait-radius: 14px;
  --emblem: 17%;
  position: relative;
  display: flex;
  align-items: center;
  justify-content: center;
  gap: 2%;
  aspect-ratio: 2;
  overflow: hidden;
  border: 3px solid #150812;
  border-bottom: 0;
  border-radius: 16px 16px 0 0;
  background: repeating-conic-gradient(#fff2 0 9deg, #0000 0 18deg) var(--hue);
}

.screen::after {
  content: "";
  position: absolute;
  inset: 0;
  background: repeating-linear-gradient(#0000 0 2px, #00000012 0 3px);
  box-shadow: inset 0 0 26px #000a;
}

.screen :global(.portrait) { box-shadow: 0 0 18px #fff8; animation: close-up 1.2s ease-out; }
.screen :global(.emblem) { box-shadow: 0 0 0 2px #fff; animation: slam 0.4s; }
.harbor { position: absolute; inset: 0; width: 100%; height: 100%; background: linear-gradient(#3d1552, #c2306f 50%, #ff9d6c 75%); }
.beam { transform-origin: 40px 55px; animation: sweep 4s ease-out; }
.logo { margin: 0 0 2.25rem 2.25rem; font-size: 1.6rem; }

.caption {
  min-height: 5.6rem;
  padding: 0.45rem 0.7rem;
  border-radius: 0 0 16px 16px;
  font: 0.98rem/1.2 var(--font-heading);
  background: #150812;
}

.caption b { color: var(--gold); }

@keyframes close-up { from { scale: 0.8; filter: blur(2px); } }
@keyframes slam { from { scale: 2.5; opacity: 0; } }
@keyframes sweep { from { rotate: -18deg; } }

@media (max-height: 720px) {
  .screen { --portrait: 28%; --emblem: 13%; aspect-ratio: 3; }
  .caption { min-height: 4.2rem; font-size: 0.9rem; }
}

@media (max-width: 1050px) {
  .television { display: grid; grid-template-columns: 42% 1fr; padding: 6px; border-radius: 16px; }
  .television::before, .television::after { display: none; }
  .screen :global(.emblem) { z-index: 1; margin: 2.5rem -10% 0; }
  .screen { --portrait: 46%; --emblem: 22%; gap: 0; aspect-ratio: auto; border: 3px solid #150812; border-radius: 12px 0 0 12px; }
  .caption { min-height: 6.25rem; border-radius: 0 12px 12px 0; font-size: 0.88rem; }
  .logo { margin: 0 0 1.5rem 1.5rem; font-size: 1.05rem; line-height: 1.1; text-align: center; }
}
