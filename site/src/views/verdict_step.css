.months { display: grid; grid-template-columns: minmax(0, 1fr); gap: 1.5rem }

@media (width >= 60rem) {
  .months { grid-template-columns: repeat(2, minmax(0, 1fr)) }
}
