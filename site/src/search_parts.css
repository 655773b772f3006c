.aim { display: grid; gap: 0.125rem; overflow-wrap: anywhere }
p { margin: 0 }

.areas { display: grid; grid-template-columns: repeat(4, minmax(0, 1fr)); gap: 0.75rem; margin: 0 }
.areas div { display: block; padding-inline-start: 0.625rem; border-inline-start: 3px solid var(--border) }
.areas .covered { border-color: #2b9a66 }
dd { margin: 0; overflow-wrap: anywhere }

.closed h3 { font-size: 1.0625em }
.closed article { --gap: 0.5rem; padding-top: 0.75rem; border-top: 1px solid var(--border); break-inside: avoid }
.closing { overflow-wrap: anywhere }

@media screen and (max-width: 40rem) {
  .areas { grid-template-columns: repeat(2, minmax(0, 1fr)) }
}
