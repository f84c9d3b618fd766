@import "stet/look";

@palette { color: #f0b95b; gray: cool }

main {
  position: relative;
  min-height: 100dvh;
  background: radial-gradient(ellipse at 50% 42%, #1c2350 0%, #10142f 45%, #080a1a 100%);
}

#planet {
  position: absolute;
  inset: 0;
  width: 100%;
  height: 100%;
  touch-action: none;
  cursor: grab;
}
