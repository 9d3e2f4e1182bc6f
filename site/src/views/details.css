.details { --gap: 1rem }
