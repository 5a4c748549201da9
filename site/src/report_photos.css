.viewer { width: 48rem }
.frame { position: relative; height: 60vh }
