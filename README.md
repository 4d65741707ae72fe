# pagelend

Passes large frames between simulated processes by remapping their pages.
