.pad { --face-size: 1.4rem; display: grid; grid-template-columns: 1fr 1fr; gap: 0.4rem; margin-top: auto; }
.pad button { min-height: 2.75rem; }
.arrow { display: flex; color: var(--ice); scale: 1.25; }
.go-north .arrow { rotate: 57deg; }
.go-east .arrow { rotate: 123deg; }
.go-south .arrow { rotate: -123deg; }
.go-west .arrow { rotate: -57deg; }

.tools { display: flex; gap: 0.4rem; }
.tools button { flex: 1; }
button { touch-action: manipulation; }
.primary { min-height: 2.9rem; font-size: 1rem; font-weight: 700; }
