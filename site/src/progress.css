#refusal { scroll-margin-bottom: 1rem }
