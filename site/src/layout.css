.account-link { display: flex; align-items: center; gap: .5rem; color: inherit; text-decoration: none }
.account-name { max-width: 12rem; overflow: hidden; text-overflow: ellipsis; white-space: nowrap }

/* On a tablet, an officer's six links leave no room for the names on either side. */
@media (max-width: 75rem) { .account-name { display: none } }
@media (48rem <= width <= 62rem) { header:has(nav) .brand span { display: none } }

.signed-out { visibility: hidden }

@media print { .shell > header { display: none } }
