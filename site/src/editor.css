.body-field { display: grid; gap: 0.6rem }
textarea { width: 100%; min-height: 20rem; max-height: none; line-height: 1.6 }
.preview { min-height: 20rem }
.marks { display: flex; flex-wrap: wrap; gap: 0.4rem; margin-top: 0.5rem }
