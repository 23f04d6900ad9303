input { width: 5.5rem }
