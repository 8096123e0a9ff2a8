/* A long phone number goes under the name, so as to leave room for a run's numbers. */
li { flex-wrap: wrap; justify-content: end; row-gap: .2rem }
li > div { flex: 1 1 5.5rem }
