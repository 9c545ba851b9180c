.portrait { flex: none; width: var(--portrait-size, 56px); height: var(--portrait-size, 56px); overflow: visible }

[data-coat="smooth"] { --fur: #c9884c; --ears: #8a5229; --pale: #f8ecdc }
[data-coat="wire"] { --fur: #7c8794; --ears: #59636f; --pale: #dde2e8 }
[data-coat="long"] { --fur: #e2ab5a; --ears: #bd7c31; --pale: #f7ddae }
[data-coat="curly"] { --fur: #ecd2b0; --ears: #d3ad80; --pale: #fcf1e1 }
[data-coat="double"] { --fur: #7f92ab; --ears: #62748c; --pale: #f2f6fa }

.fur { fill: var(--fur) }
.ears { fill: var(--ears) }
.pale { fill: var(--pale) }
.mud { fill: #65421f; opacity: 0.9 }
.feature { fill: #1b1717 }
.tongue { fill: #f0808f }
.mouth { fill: none; stroke: #1b1717; stroke-width: 1.3; stroke-linecap: round }
