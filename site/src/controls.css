.switch { border-color: var(--twin); color: var(--twin) }
