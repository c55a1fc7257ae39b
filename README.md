# Coding survey job titles

An HTTP service that routes written job descriptions down a tree of occupation codes, and asks
human coders only about the levels that remain uncertain.
