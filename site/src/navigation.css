a { position: relative }
.count { position: absolute; top: 0; inset-inline-end: -0.25rem; min-width: 1rem; padding-inline: 0.25rem; border-radius: 1rem; background: #b8500a; color: white; font-size: 0.6875rem; font-weight: 600; line-height: 1rem; text-align: center }

/* On a phone, the count sits on the icon. */
@media (width < 48rem) { .count { inset-inline: calc(50% + 0.4rem) auto } }
