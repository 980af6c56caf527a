/* Without this, the unseen words would stay put as their panel scrolls, and lengthen the page. */
.twins { position: relative; }

.spoken { user-select: none; }

@media print {
  .spoken { display: none; }
}
