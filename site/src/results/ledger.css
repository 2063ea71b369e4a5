/* A tour's table has more columns, and their headings wrap so that it needn't scroll sideways. */
.close-set :global(thead th) { padding-inline: 0.15rem; }
.close-set :global(thead button) { block-size: auto; margin: 0; padding-inline: 0; text-align: end; white-space: normal; }
.close-set :global(thead button *) { white-space: normal; }
