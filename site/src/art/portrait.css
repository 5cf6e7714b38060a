.portrait {
  display: block;
  flex: none;
  width: var(--portrait, 100%);
  height: auto;
  border-radius: var(--portrait-radius, 8px);
}

text { font-family: Georgia, serif; font-weight: bold; text-anchor: middle; }
.departed { filter: grayscale(0.85); }
.faded { opacity: 0.4; }
