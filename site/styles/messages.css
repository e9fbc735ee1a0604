/* A number is refused as its field loses the focus, which is between the press and the release of
   a click. So that the click isn't lost, no message moves anything or gets in the pointer's way. */
.number-field { position: relative; }

.number-field small {
  position: absolute;
  top: 100%;
  z-index: 1;
  margin: 0.1rem 0 0;
  background: var(--background);
  font-size: 0.75rem;
  line-height: 1.2;
  white-space: nowrap;
  pointer-events: none;
}

/* A message runs on under the next field, unless that has its own. */
.number-field:has(+ .number-field small) small { max-width: 100%; overflow: hidden; text-overflow: ellipsis; }
.fields:has(+ h3) { margin-bottom: 0.6rem; }
.corners td:has(.number-field) { overflow: visible; }
.corners table { margin-bottom: 0.8rem; }

.events-dialog .own-event { position: relative; padding-bottom: 3.2rem; }
.own-event .number-field small { background: none; white-space: normal; }
.own-event > small { position: absolute; top: calc(100% - 3.2rem); inset-inline-end: 0; width: calc((100% - 1.4rem) / 3); margin: 0.1rem 0 0; line-height: 1.2; }

/* Toasts and notices go over the plan, between its bars. The look would pad the page for a notice. */
.toasts { --toasts-inset: 7rem auto auto 0.75rem; }
#notices { inset: auto auto 3.5rem 0.75rem; margin: 0; }
body { padding: 0; }

/* They can still come up over a handle or a dialog. Only their buttons take a press, and not one
   that began elsewhere. */
.toasts, .toast, #notices { pointer-events: none; }
:is(.toasts, #notices) button { pointer-events: auto; }
body:active :is(.toasts, #notices):not(:active) button { pointer-events: none; }
