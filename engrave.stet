// Lays out sheet music for a score editor.
