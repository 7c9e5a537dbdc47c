.count { flex: none; min-width: 1rem; padding-inline: 0.25rem; border-radius: 1rem; background: #b8500a; color: white; font-size: 0.6875rem; font-weight: 600; line-height: 1rem; text-align: center }

/* The count follows its link's name, except on a phone, where it sits on the icon. */
@media (width <= 48rem) {
  a { position: relative }
  .count { position: absolute; top: 0; inset-inline-start: calc(50% + 0.4rem) }
}

/* In a narrow window, the icons give up their room to the counts. */
@media (48rem < width < 68rem) { .link-icon { display: none } }
