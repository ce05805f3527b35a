.arrow {
  position: absolute;
  top: 0;
  bottom: -1px;
  left: calc(100% - 1.55rem);
  border: 0 dotted;
  border-right-width: 1px;
}

.arrow-top { top: 50%; border-top-width: 1px; --tip: -0.5px; }
.arrow-bottom { bottom: 50%; border-bottom-width: 1px; --tip: calc(100% + 0.5px); }
.accepted { border-style: solid; }

.head::before { position: absolute; top: var(--tip); translate: 0 -50%; }

.head:not(.stopped)::before {
  content: "";
  left: -1px;
  border-block: 3.5px solid transparent;
  border-right: 7px solid;
}

.head.stopped::before { content: "×"; left: -2px; font-weight: 700; line-height: 1; }
