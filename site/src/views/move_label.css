.arrow { display: flex; color: var(--ice); scale: 1.25; }
.to-north { rotate: 57deg; }
.to-east { rotate: 123deg; }
.to-south { rotate: -123deg; }
.to-west { rotate: -57deg; }
