@import "stet/look";

@palette { color: #2f5d50; gray: warm }

main { display: grid; height: 100dvh; }

.stage {
  position: relative;
  min-width: 0;
  min-height: 0;
  background: linear-gradient(#8fbfd9, #cfe3e6 50%, #f7e6c8);
}

canvas { position: absolute; width: 100%; height: 100%; touch-action: none; cursor: grab; }
