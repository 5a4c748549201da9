.thumbnail { width: auto; padding: 0 }
.thumbnail img { display: block; width: 3.5rem; height: 3.5rem; border-radius: var(--radius); object-fit: cover }
.viewer { width: 48rem }
.frame { position: relative; height: 60vh }
