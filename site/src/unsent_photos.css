img { display: block; max-width: 100%; max-height: 60vh; margin-inline: auto }
