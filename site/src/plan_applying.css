.alert { margin: 0 }

/* A refusal has a line for each step. */
.together { white-space: pre-line; overflow-wrap: anywhere }
