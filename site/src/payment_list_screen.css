.marked { --gap: 0.25rem 0.75rem }
