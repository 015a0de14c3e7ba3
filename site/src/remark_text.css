q { font-style: italic }
