.pad { --face-size: 1.4rem; display: grid; grid-template-columns: 1fr 1fr; gap: 0.4rem; margin-top: auto; }
.pad button { min-height: 2.75rem; }

.tools { display: flex; gap: 0.4rem; }
.tools button { flex: auto; }
button { touch-action: manipulation; }
.primary { min-height: 2.9rem; font-size: 1rem; font-weight: 700; }
