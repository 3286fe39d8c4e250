.client-email { max-width: 100%; font-size: inherit; white-space: normal; overflow-wrap: anywhere }
