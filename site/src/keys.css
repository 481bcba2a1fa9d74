/* The panel has the padding. The summary covers it, so that all of a closed panel can be pressed. */
summary { min-height: 0; margin: -14px -16px; padding: 14px 16px }
[open] summary { margin-bottom: 0 }
