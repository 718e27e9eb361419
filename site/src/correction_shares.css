/* Two columns keep the units that were bought beside those that were missed. */
.paid { display: grid; grid-template-columns: 1fr 1fr }
.paid dd { font-family: var(--font-heading); font-size: 1.35rem }
