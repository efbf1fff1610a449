@media print { .playback { display: none } }
