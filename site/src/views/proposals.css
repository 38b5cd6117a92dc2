section { outline: none }
.penalty, .refusal { width: 100%; font-size: 11.5px; line-height: 1.3 }
.refusal { font-weight: 700 }
